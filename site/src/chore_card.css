.chore { display: grid; flex: 1; gap: .15rem; min-width: 0; padding-block: .3rem; overflow-wrap: anywhere }
.facts { display: flex; flex-wrap: wrap; align-items: center; gap: .3rem; font-size: .85rem }
.badge, small { max-width: 100%; white-space: normal }
