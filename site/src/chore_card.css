.chore { display: grid; flex: 1; gap: .15rem; min-width: 0; overflow-wrap: anywhere }
.facts { display: flex; flex-wrap: wrap; align-items: center; gap: .3rem; font-size: .85rem }
.badge { white-space: normal }
