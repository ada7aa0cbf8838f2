.help { width: 38rem }

li + li { margin-top: 0.5rem }
