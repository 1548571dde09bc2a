// Everything that two tools can disagree about: their axes, and how they store rotations, matrices
// and triangles.

import ./frames { Frame }

// Where a quaternion keeps its scalar part, w.
pub type QuaternionOrder = xyzw | wxyz

// An active quaternion q turns a vector v to q v q*, as in nearly all graphics tools. A passive one
// turns it to q* v q, so the same rotation is stored as its conjugate.
pub type QuaternionSense = active | passive

// With contiguous axes, a matrix holds the whole image of the x axis, then those of y and z, and
// then the translation. With interleaved axes, it holds all their x components first, so that the
// translation is at 3, 7 and 11.
pub type MatrixLayout = contiguous_axes | interleaved_axes

pub type MatrixStorage = row_major | column_major

// A matrix multiplies column vectors as M v, and row vectors as v M.
pub type VectorShape = column_vectors | row_vectors

// Turns a manual's two terms into a layout. Each of them transposes a matrix, so they can cancel:
// Direct3D's matrices have the same bytes as OpenGL's.
pub table MatrixLayout.from_terms(storage: MatrixStorage, vectors: VectorShape) -> MatrixLayout {
  :column_major | :column_vectors => :contiguous_axes
  :row_major    | :row_vectors    => :contiguous_axes
  :row_major    | :column_vectors => :interleaved_axes
  :column_major | :row_vectors    => :interleaved_axes
}

// Which way a triangle's corners go round, as someone on the outside sees them.
pub type Winding = counterclockwise | clockwise

pub data Convention {
  frame: Frame,
  quaternion_order: QuaternionOrder,
  quaternion_sense: QuaternionSense = :active,
  matrix_layout: MatrixLayout,
  winding: Winding,
}

Convention is Shown {
  fn text(self) -> Text {
    quaternions = "{@quaternion_sense.name} {@quaternion_order.name}"
    "{@frame}; {quaternions}; {@matrix_layout.name}; {@winding.name}"
  }
}

// Returns all 768 conventions.
pub fn Convention.all() -> List<Convention> {
  claim every convention: Convention { result.has(convention) }

  Frame.all().flat_map(frame => Convention.all_with(frame))
}

internal fn Convention.all_with(frame: Frame) -> List<Convention> {
  claim every convention: Convention { result.has(convention) == (convention.frame == frame) }
  claim result.all_distinct(it => it)

  var all = List<Convention>()
  for quaternion_order in QuaternionOrder.all {
    for quaternion_sense in QuaternionSense.all {
      for matrix_layout in MatrixLayout.all {
        for winding in Winding.all {
          all.push(Convention { frame, quaternion_order, quaternion_sense, matrix_layout, winding })
        }
      }
    }
  }

  all
}
