// Times a viewer that clips its scene mesh by mesh in each frame, and reads each result. An
// argument gives the number of frames. The checksum depends on the order of everything that's read.

import clipper { Clipper, Plane, Visible }
import ../tests/meshes { Mesh }
import ../tests/viewer { World }

// What all the frames did with one kind of mesh.
type Tally {
  clipping: Duration = 0s,
  reading: Duration = 0s,
  kept: Int = 0,
  crossing: Int = 0,
  checksum: u32 = 0,
}

fn Tally.add<n>(edit self, edit reused: Clipper<n>, mesh: Mesh<n>, planes: [Plane]) {
  start = Clock.monotonic()
  visible = reused.clip(mesh.vertices, mesh.indices, planes)
  clipped = Clock.monotonic()
  @checksum = (@checksum *% 31) +% checksum(visible)
  @reading += Clock.monotonic() - clipped
  @clipping += clipped - start
  @kept += visible.counts.kept
  @crossing += visible.counts.crossing
}

simd fn checksum<n>(visible: Visible<n>) -> u32 {
  var sum: u32 = 0
  for at, vertex in visible.vertices { sum +%= vertex.position[0].bits() ^ u32.wrap(at) }
  for at, index in visible.indices { sum +%= index ^ u32.wrap(at) }
  for at, source in visible.sources { sum +%= source ^ u32.wrap(at) }
  for cut in visible.cuts {
    for at, edge in cut {
      sum +%= (edge.from +% (edge.to *% 3) +% edge.source) ^ u32.wrap(at)
    }
  }

  sum
}

fn main() -> u8 {
  frames = match Env.args() {
    [] => 600
    [given] if given.to_int() is some(number) and number > 0 => number
    else => {
      Log.line("usage: frames [FRAMES]")
      return 2
    }
  }

  world = World.new()
  var colored = Clipper<3>.new(), tinted = Clipper<4>.new(), textured = Clipper<8>.new()
  var smooth = Tally {}, parts = Tally {}, leaves = Tally {}, walls = Tally {}
  start = Clock.monotonic()
  for frame in 0..frames {
    planes = viewer.planes_of(frame)
    smooth.add(edit textured, world.smooth, planes)
    for part in world.colored_parts { parts.add(edit colored, part, planes) }
    for part in world.tinted_parts { parts.add(edit tinted, part, planes) }
    for part in world.textured_parts { parts.add(edit textured, part, planes) }
    leaves.add(edit tinted, world.leaves, planes)
    walls.add(edit colored, world.walls, planes)
  }

  Log.line("a frame takes {(Clock.monotonic() - start).micros() / frames} us")
  for (name, tally) in [
    ("smooth", smooth),
    ("parts", parts),
    ("leaves", leaves),
    ("walls", walls),
  ] {
    clipping = tally.clipping.micros() / frames
    Log.line("for {name}, {clipping} us to clip, and {tally.reading.micros() / frames} us to read")
    counts = "{tally.kept / frames} kept, {tally.crossing / frames} crossing"
    Console.print("{name}: {counts}, checksum {tally.checksum.hex(8)}")
  }

  0
}
