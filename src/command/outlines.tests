// Tests of which outlines are refused, and that the way they're written changes nothing.
import random
import server/scenarios { run_command }
import ../main { refusal, town, with_empty_disk, with_map }
import ../mosaic { Mosaic, Shape, random_mosaic }
import ../samples { box, map_json }
import ../scribbles

test "a map that can't be trusted is refused" with scenarios {
  with_map(town(), () => {
    expect run_command("missing") == refusal(`"missing": no such file or folder`)
    expect run_command("in --name code") == refusal(
      `"features[0].properties.code": must name the district, or choose another property with --name`
    )
    expect run_command("-", input: map_json(["A: 0,0 4,0 0,4", "B: 1,1 1.5,1 1,1.5"]))
      == refusal("A and B overlap near (1, 1)")
    expect run_command("-", input: map_json(["A: 0,0 2,2 2,0 0,2"]))
      == refusal("A overlaps itself, or has a hole outside it, near (0, 0)")
    expect run_command("-", input: map_json(["A: 0,0 1,1 2,2"])) == refusal("A has no area")
  })
}

test "a twisted ring or a stray hole isn't blamed on the district next to it" with scenarios {
  (broken, place) = each(
    ("B: 4,0 10,6 10,-2 4,4", "(4, 0)"),
    ("B: {box(4, 0, 8, 4)} / {box(1, 1, 2, 2)}", "(1, 1)"),
  )
  with_map(["A: {box(0, 0, 4, 4)}", broken], () => {
    expect run_command("in") == refusal("B overlaps itself, or has a hole outside it, near {place}")
  })
}

test "a crossing's place doesn't depend on the digits that other corners have" with scenarios {
  square = each("A: 0,0 4,0 4,4 0,4", "A: 0,0 0.001,0 4,0 4,4 0,4")
  with_map([square, "B: -1,1 3,2 -1,2"], () => {
    expect run_command("in") == refusal("A and B overlap near (0, 1.25)")
  })
}

test "a damaged file is answered or refused" (position: u16, new_byte: u8?) with scenarios {
  var input = copy map_json(town()).bytes
  index = Int(position) % input.size
  if new_byte is some(byte) { input[index] = byte } else { input.truncate(index) }
  with_empty_disk(() => {
    scenarios.write_file("in", input)
    result = run_command("in")
    expect result.exit_code == if result.stdout.is_empty() { 2 } else { 0 }
  })
}

test "extra corners and the order of the outlines change nothing" (seed: u64) with scenarios {
  model = random_mosaic(seed)
  with_map(model.drawn(1), () => {
    first = run_command("in --map first.svg")
    expect first.exit_code == 0
    expect run_command("- --map second.svg", input: map_json(model.drawn(2))) == first
    expect scenarios.read_file("first.svg") == scenarios.read_file("second.svg")
  })
}

test "extra corners and the order of the outlines don't change a refusal" (seed: u64)
    with scenarios {
  model = random_mosaic(seed)
  with_empty_disk(() => {
    for count in 1..=min(model.misfits.size, 3) {
      crowded = Mosaic { ..model, shapes: model.shapes + model.misfits[..count] }
      first = run_command("-", input: map_json(crowded.drawn(1)))
      expect first.exit_code == 2 and first.stderr.contains("overlap")
      expect run_command("-", input: map_json(crowded.drawn(2))) == first
    }
  })
}

// Cutting the edges evenly puts many of the extra corners just where edges cross or touch.
test "extra corners change nothing for scribbles, answered or not" (seed: u64) with scenarios {
  var rng = random.new(seed), shapes = List<Shape>()
  with_empty_disk(() => {
    for _ in 0..8 {
      var tried = scribbles.with_another_ring(shapes, edit rng)
      first = run_command("- --map first.svg", input: map_json(scribbles.written(tried)))
      rng.shuffle(edit tried)
      recut = scribbles.written(tried, parts: [2, 4, 20][rng.below(3)])
      expect run_command("- --map second.svg", input: map_json(recut)) == first
      expect scenarios.read_file("first.svg") == scenarios.read_file("second.svg")
      if first.exit_code == 0 or rng.below(8) == 0 { shapes = tried }
    }
  })
}

test "spikes change nothing for scribbles and knots, answered or not" (seed: u64) with scenarios {
  var rng = random.new(seed), shapes = List<Shape>()
  with_empty_disk(() => {
    for _ in 0..8 {
      var tried = scribbles.with_another_ring(shapes, edit rng)
      if rng.below(4) == 0 {
        tried = [Shape { name: "A", rings: [scribbles.knot(edit rng)] }]
      }

      first = run_command("- --map first.svg", input: map_json(scribbles.written(tried)))
      if first.exit_code == 0 { shapes = tried }
      for edit shape in tried {
        for edit ring in shape.rings {
          for _ in 0..=rng.below(3) { ring = scribbles.with_spike(ring, edit rng) }
        }
      }

      expect run_command("- --map second.svg", input: map_json(scribbles.written(tried))) == first
      expect scenarios.read_file("first.svg") == scenarios.read_file("second.svg")
    }
  })
}
