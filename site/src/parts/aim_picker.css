/* In a narrow card, the two aims go one above the other. */
.segmented { display: flex; flex-wrap: wrap; height: auto }
button { flex: auto }
