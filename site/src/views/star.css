.star { margin-left: 0.125em }
