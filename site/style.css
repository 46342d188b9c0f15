@import "stet/look";

@palette { color: #e0b25c; gray: warm }

body { margin: 0; background: #14121a }

main { display: grid; height: 100dvh }

.stage { position: relative; min-width: 0; min-height: 0; overflow: hidden }
.stage canvas { position: absolute; inset: 0; width: 100%; height: 100% }
