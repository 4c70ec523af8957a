test "each gate accepts its example" (gate: Gate) { expect gate.accepts(example(gate)) }
