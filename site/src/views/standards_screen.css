/* The table pulls in the margins of a row's buttons, which suits one button but overlaps two. */
button.icon { margin-inline: 0 !important }
