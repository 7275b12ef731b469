input { flex: 1 1 10rem; width: auto }
