// Ferns unfurl from thick moss, and the thickest comes into flower. Both follow from the moss
// alone, so they last as long as it does.
import math { pi }
import shading { Vec2, direction, random, rgb, smoothstep, vec2 }
import ../rules/moss { Cover, columns, patch_count, patch_size }
import ./brush { scatter }
import ./leaves { Leaf }

// A spore or a seed lies in about one patch in seven.
const sown_patches: List<Int> =
  List.filled_by(patch_count, k => Int(k)).filter(k => random(k) < 0.14)

pub fn growing_in(cover: Cover) -> List<Leaf> {
  var ferns = List<Leaf>(), flowers = List<Leaf>()
  for k, patch in sown_patches {
    needed = 110 + random(k) * 100
    growth = smoothstep(needed, needed + 40, F32(cover[patch]))
    if growth == 0 { continue }
    root = (vec2(F32(patch % columns), F32(patch / columns)) + scatter(patch)) * patch_size
    if k % 4 == 0 {
      ferns.append(fern(root, growth, patch))
    } else {
      flowers.push(
        leaves.blossom(root, growth * 0.7, rgb(0.9, 0.75, 0.3).mix(rgb(0.9, 0.6, 0.8), random(~k)))
      )
    }
  }

  ferns + flowers
}

// It's paler than any moss, and stands in front of its own shadow.
fn fern(root: Vec2, growth: F32, seed: Int) -> List<Leaf> {
  fronds = List.filled_by(5, k => {
    luck = scatter(seed * 5 + k)
    size = growth * (0.7 + luck.y * 0.5)
    Leaf {
      shape: :frond,
      root,
      span: direction((F32(k) + luck.x - 2.5) * 0.7 - pi / 2) * (size * 6.5),
      width: size * 1.4,
      color: rgb(0.24, 0.54, 0.16).mix(rgb(0.42, 0.68, 0.2), luck.x),
      sway: vec2(0, size * 0.4),
    }
  })

  fronds.map(shadow_of) + fronds
}

fn shadow_of(frond: Leaf) -> Leaf {
  Leaf { ..frond, shape: :blade, root: frond.root + vec2(0.15, 0.3), color: rgb(0.01, 0.04, 0.02) }
}
