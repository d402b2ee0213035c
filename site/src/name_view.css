/* A student's name may have accents stacked high enough to cover other lines. A mask cuts those
   off, and unlike a clip it follows a name that wraps. */
bdi { padding-block: 0.25em; mask-image: linear-gradient(#000 0 0); overflow-wrap: anywhere }
