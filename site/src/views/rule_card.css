header { display: flex; flex-wrap: wrap; align-items: start; justify-content: space-between; gap: 0.5rem }
.paper .decision { font-size: 1.4rem }
