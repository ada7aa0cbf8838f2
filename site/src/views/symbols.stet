// The picture for each kind of amenity.
import icons { Icon }
import ../rules/standard { Category }

// A facility that counts toward no standard has no category.
pub view Symbol(category: Category?) {
  match category {
    some(:school) => <Icon name={icons.graduation_cap}/>
    some(:park) => <Icon name={icons.tree_deciduous}/>
    some(:clinic) => <Icon name={icons.cross}/>
    some(:civic) => <Icon name={icons.users}/>
    none => <Icon name={icons.landmark}/>
  }
}

pub view Emblem(category: Category?) {
  <span class="emblem" data-category={category?.name else "other"}>
    <Symbol category={category}/>
  </span>
}
