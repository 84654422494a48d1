// Compares all but the proof-only field, which `==` refuses.
pub fn same_runs(a: Runs, b: Runs) -> Bool {
  (a.empty_pages, a.nodes, a.height) == (b.empty_pages, b.nodes, b.height)
}
