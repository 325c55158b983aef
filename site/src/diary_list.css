.diary { max-height: 36rem; overflow: hidden auto }
.row { --gap: 0.3rem; flex-wrap: wrap; font-size: 0.9rem }
