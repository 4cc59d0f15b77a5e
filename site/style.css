@import "stet/look";

/* The build works out the page's colors from this one. `stet doc PAGE-PARTS.look` has the other settings, and the classes. */
@palette { color: #2a5bd7 }

.map canvas { width: 100% }
.map { display: grid }
.map canvas { grid-area: 1 / 1 }
