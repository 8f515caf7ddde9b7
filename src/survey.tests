import ./forests { heaviest_first }

// The tests of each stage look at the package's own survey, and don't repeat its steps.
pub fn survey_of(graph: Graph) -> Survey { Survey(graph, heaviest_first(graph)) }
