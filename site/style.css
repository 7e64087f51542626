@import "stet/look";

@palette { color: #e9b455 }

body { margin: 0; background: #07080d }
main { position: fixed; inset: 0; overflow: hidden; background: #07080d }
canvas { display: block; width: 100%; height: 100%; touch-action: none }
nav { position: absolute; right: 1rem; bottom: 1rem }
