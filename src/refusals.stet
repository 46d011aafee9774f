// The refusals that a piece's status calls for, which several routes share.
import error
import ./records { Piece }

// Fails with 409 if the piece was entered by mistake.
pub fn check_not_void(piece: Piece) {
  if piece.status is :voided {
    fail error.conflict("this piece was entered by mistake", code: "voided")
  }
}

// Fails with 409 unless the piece is still in stock.
pub fn check_uncut(piece: Piece) {
  match piece.status {
    :uncut => {}
    :voided => check_not_void(piece)
    :cut(_) => fail error.conflict("this piece has already been cut", code: "already_cut")
    :shipped(_) => fail error.conflict("this piece has been shipped", code: "already_shipped")
  }
}
