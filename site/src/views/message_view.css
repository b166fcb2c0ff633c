/* A run of Hebrew or Arabic has its stops on the left. */
.message :global(.typed) { unicode-bidi: plaintext }
