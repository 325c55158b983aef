.segmented { flex-wrap: wrap }
