@import "stet/look";

@palette { color: #1f7a4d; gray: warm }

main { position: fixed; inset: 0; overflow: hidden; background: #9bc862 }

#lane { position: absolute; inset: 0; width: 100%; height: 100%; touch-action: none }
