.segmented { flex-wrap: wrap; max-width: 100% }
button { flex: 0 1 auto; height: auto; white-space: normal; overflow-wrap: anywhere }
