test "a silhouette has a rectangle for each run of cells" {
  arch = Shape.of([
    Vector {},
    Vector { x: 2 },
    Vector { z: 1 },
    Vector { x: 1, z: 1 },
    Vector { x: 2, z: 1 },
  ])
  expect silhouette(arch, :top) == "M15 0h-15v-5h15z"
  expect silhouette(arch, :front) == "M5 0h-5v-5h5zM15 0h-5v-5h5zM15 -5h-15v-5h15z"
}
