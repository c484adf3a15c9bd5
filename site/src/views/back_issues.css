/* On a phone the days take two rows, so that the open one is never off the edge. */
.days { flex-wrap: wrap; row-gap: 0 }
