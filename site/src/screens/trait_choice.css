.segmented { flex-wrap: wrap; max-width: 100% }
button { height: auto; white-space: normal; overflow-wrap: anywhere }
