/* A field that's scrolled to keeps clear of a toast at the top of its dialog. */
.field-and-reason { scroll-margin: 6rem 0 1rem; }
