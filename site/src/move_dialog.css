.picker :global(input) { width: 100% }

/* A long name wraps, or a phone would cut off its office. */
.picker :global([role=option]) { max-width: min(23rem, 75vw); white-space: normal; overflow-wrap: anywhere }
