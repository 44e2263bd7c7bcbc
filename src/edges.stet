// Makes a ruler for each edge of the wall area.
//
// The perspective mapping weighs a corner by the area of the opposite corner's triangle, as
// src/homography.stet explains.
import ./corner_rulers { corner_ruler }
import ./edge_ideal { tapes_of }
import ./geometry { Edge }
import ./ideal { shape_of }
import ./outline { Outline }
import ./proofs/corners
import ./proofs/tapes
import ./ruler { Ruler }
import ./taped { TapedOutline }
import ./taped_rulers { taped_ruler }

pub data Edges { top: Ruler, right: Ruler, bottom: Ruler, left: Ruler }

pub fn Edges.at(self, edge: Edge) -> read Ruler {
  match edge {
    :top => @top
    :right => @right
    :bottom => @bottom
    :left => @left
  }
}

pub fn from_corners(outline: Outline) -> Edges {
  claim never panics except ["deep recursion"]
  claim terminates
  claim every edge: Edge {
    corners.is_ruler_for(result.at(edge), shape_of(outline.corners), outline.tolerance.units, edge)
  }

  Edges {
    top: corner_ruler(outline, :top),
    right: corner_ruler(outline, :right),
    bottom: corner_ruler(outline, :bottom),
    left: corner_ruler(outline, :left),
  }
}

pub fn from_lengths(outline: TapedOutline) -> Edges {
  claim never panics except ["deep recursion"]
  claim terminates
  claim every edge: Edge {
    tapes.is_ruler_for(result.at(edge), tapes_of(outline.lengths), outline.tolerance.units, edge)
  }

  Edges {
    top: taped_ruler(outline, :top),
    right: taped_ruler(outline, :right),
    bottom: taped_ruler(outline, :bottom),
    left: taped_ruler(outline, :left),
  }
}
