@import "stet/look";

@palette { color: #8c2f4b; gray: warm }

.stage { position: relative; max-width: 900px }
.stage canvas { display: block; width: 100%; aspect-ratio: 900 / 640 }
