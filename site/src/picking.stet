// Which tree is at a point of the picture, and whose tunnel is at a spot of an open log.
import shading { Vec2, mix, vec2 }
import ./life/cut { Cut }
import ./life/ground
import ./life/stand { Stand }
import ./life/tree { Tree, log_length }
import ./paint/light { Light }
import ./paint/shapes { inside_stroke }
import ./paint/spruce { Spruce }

// A finger may miss a trunk by this many units of the picture.
const trunk_slack: F32 = 1

// It may miss a tunnel by this many patches of bark.
const tunnel_slack: F32 = 1

// A crowd of beetles gathers this far from a trunk's foot to its tip, and water that's aimed within
// `crowd_reach` units of the picture from there is meant for that tree.
const crowd_along: F32 = 0.17
const crowd_reach: F32 = 4.5

// A touch goes to the tree with the highest rank. Each field only settles a tie in those above it.
data Rank {
  // A log comes before any crown that's in front of it, or it might be out of reach.
  is_log: Bool,
  // A tree that's painted at the point comes before a near miss.
  is_painted: Bool,
  // Then comes the one that's nearest the viewer, and last of all the one that came up later.
  nearness: F32,
  id: Int,
}

Rank is Ordered

// `light` says how far the trees sway.
pub fn tree_at(stand: Stand, point: Vec2, light: Light) -> Int? {
  claim if result is some(id) {
    stand.trees.get(id) is some(tree) and (is_painted(tree, point, light) or is_near(tree, point))
  }

  // A near miss still finds a tree.
  claim every _, tree in stand.trees {
    if is_near(tree, point) { result is not none }
  }

  // Where a tree is painted, a touch never goes to a standing tree that isn't.
  claim every _, tree in stand.trees {
    if is_painted(tree, point, light) {
      result is some(id) and (stand.trees[id].is_log() or is_painted(stand.trees[id], point, light))
    }
  }

  var best: Rank? = none
  for id, tree in stand.trees {
    invariant if best is some(lead) {
      stand.trees.get(lead.id) is some(one)
        and lead.is_log == one.is_log()
        and lead.is_painted == is_painted(one, point, light)
    }

    invariant every other, one in stand.trees {
      if not _rest.has(other) {
        (if is_near(one, point) { best is not none })
          and (if is_painted(one, point, light) {
            best is some(lead) and (lead.is_log or lead.is_painted)
          })
      }
    }

    is_hit = is_painted(tree, point, light)
    if not is_hit and not is_near(tree, point) { continue }
    rank = Rank { is_log: tree.is_log(), is_painted: is_hit, nearness: tree.at.y, id }
    if best is some(lead) and rank < lead { continue }
    best = rank
  }

  best?.id
}

// Where to pour water that's aimed at a point. A touch that misses every tree may still be meant
// for the crowd round one. A tree that's just felled counts as standing, or undoing that felling
// would leave a trace.
pub fn spot_to_water(stand: Stand, point: Vec2, light: Light) -> Vec2 {
  if tree_at(stand, point, light) is some(id) { return stand.trees[id].at }
  var spot = ground.from_picture(point), nearest = crowd_reach
  for _, tree in stand.trees {
    distance = (point_on(tree, crowd_along) - point).length()
    if (tree.is_alive() or tree.is_just_felled()) and distance < nearest {
      (spot, nearest) = (tree.at, distance)
    }
  }

  spot
}

// Where a tree's trunk is drawn, this far from its foot to its tip.
pub fn point_on(tree: Tree, along: F32) -> Vec2 {
  ground.to_picture(tree.place_on_trunk(vec2(0, along)))
}

fn is_painted(tree: Tree, point: Vec2, light: Light) -> Bool {
  Spruce.of(tree, false).is_painted_at(point, light)
}

// Whether a point is inside a generous outline of the tree.
fn is_near(tree: Tree, point: Vec2) -> Bool {
  has_crown = tree.breakage() < 1
  (foot, top) = (point_on(tree, 0), point_on(tree, if has_crown { 1 } else { log_length }))
  if inside_stroke(point, foot, top, tree.radius() + trunk_slack) > 0 { return true }
  if not has_crown { return false }

  // The crown is a cone, which leans with the trunk. It's measured in the tree's own heights.
  (axis, offset) = ((top - foot) / tree.height(), (point - foot) / tree.height())
  up = axis.dot(offset)
  mix(0.1, 0.32, tree.growth) < up < 1 and axis.cross(offset).abs() < (1.05 - up) * 0.3
}

// Whose tunnel is drawn at this spot, or failing that just beside it.
pub fn occupant_at(cuts: [Cut], spot: Vec2) -> Size? {
  near = cuts.filter(cut => depth_in(cut, spot) > -tunnel_slack)

  // Depth is counted in radii, so that a narrow tunnel isn't lost in a wide one that it brushes.
  near.max_by(cut => depth_in(cut, spot) / cut.radius)?.eater
}

fn depth_in(cut: Cut, spot: Vec2) -> F32 { inside_stroke(spot, cut.from, cut.to, cut.radius) }
