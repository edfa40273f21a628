
4231111865 33290 43 2 5205
