// Mill certificates. They're stored once, under the plate, and its descendants read them from
// there.
import error
import format
import json { Json }
import server/http { Created, Reply, Request, Response, SignedIn }
import server/saved_state { Tx }
import server/verbs { Verbs }
import ./access { Why }
import ./copies { CopyReply }
import ./records {
  Certificate, Correction, Line, Stamp, TestResult, TestResults, TypedHeat, heat_of,
}
import ./replies { CorrectionReply, StampReply }
import ./state { database, State }

// For a route whose body may hold a certificate. That has 40 KB of text at most, and JSON may take
// six bytes for each of those.
pub const room_for_one = http.Options { max_body: 300_000 }

pub fn add_routes(edit router: http.Router<Text>) {
  router.with(room_for_one, group => group.write("POST /plates/:id/certificates", attach))
  router.write("POST /plates/:id/certificates/:certificate_id/withdraw", withdraw)
}

// A plate is shown with all of its certificates, even withdrawn ones, so this bounds the reply.
const max_per_plate = 200

// `heat` is copied from the paper, so that a certificate can't be attached to the wrong steel.
pub data NewCertificate is Json {
  heat: TypedHeat,
  number: Line,
  issuer: Line,
  results: TestResults,
}

fn attach(caller: SignedIn<Text>, request: Request, id: Str, new: NewCertificate) -> Response {
  claim before add(_, _, plate_id, sent, _) { plate_id == id and sent == new }

  database.write(request, caller, (state, tx) => {
    attached = access.stamp_as(state, tx, :inspector)
    certificate_id = add(edit state, edit tx, id, new, attached)
    Created(reply(certificate_id, state.certificate(id, certificate_id))).respond()
  })
}

pub spec fn is_saved_as(state: State, plate_id: Text, id: Text, sent: NewCertificate) -> Bool {
  state.certificates.row((plate_id, id)) is some(stored)
    and stored.heat == sent.heat.upper_ascii()
    and stored.number == sent.number
    and stored.issuer == sent.issuer
    and stored.results == sent.results
    and stored.withdrawn is none
}

// Returns the new certificate's id.
pub fn add(
  edit state: State,
  edit tx: Tx,
  plate_id: Str,
  new: NewCertificate,
  attached: Stamp,
) -> Text {
  claim succeeds
    == ((old state).plates.row(plate_id) is some(plate)
      and plate.voided is none
      and plate.heat == new.heat.upper_ascii()
      and (old state).certificates.count_in(:under(plate_id)) < 200)
  claim if succeeds { is_saved_as(state, plate_id, result, new) }

  // It's a new one, and no other is added with it.
  claim if succeeds {
    not (old state).certificates.has((plate_id, result))
      and state.certificates.sum_change(old state.certificates, _ => 1) == some(1)
  }

  plate = state.plate_in_force(plate_id)
  heat = heat_of(new.heat)
  if heat != plate.heat {
    fail error.new(422, "the certificate is for another heat than the plate's", code: "wrong_heat")
  }

  if state.certificates.count_under(plate_id) >= max_per_plate {
    fail error.conflict(
      "a plate has at most {max_per_plate} certificates",
      code: "too_many_certificates",
    )
  }

  id = tx.new_id()
  certificate = Certificate {
    heat,
    number: new.number,
    issuer: new.issuer,
    results: new.results,
    attached,
  }

  state.certificates.insert((plate_id, id), certificate)
  id
}

fn withdraw(
  caller: SignedIn<Text>,
  request: Request,
  id: Str,
  certificate_id: Str,
  why: Why,
) -> Response {
  database.write(request, caller, (state, tx) => {
    withdrawn = access.correction(state, tx, why.reason)
    http.json_of(200, withdraw_one(edit state, id, certificate_id, withdrawn))
  })
}

data Withdrawal is Json {
  certificate: format.Flat<CertificateReply>,
  copies_in_force: List<CopyReply>,
}

// Its copies are named and left in force, since the paper may only have been on the wrong plate.
fn withdraw_one(edit state: State, plate_id: Str, id: Str, withdrawn: Correction) -> Withdrawal {
  claim succeeds == (old state).is_in_force(plate_id, id)
  claim state.certificates.differs_only_at(old state.certificates, (plate_id, id))
  claim if succeeds {
    state.certificates.row((plate_id, id)) is some(stored)
      and stored.withdrawn == withdrawn
      and copies.are_first_copies(result.copies_in_force, stored, state)
  }

  var certificate = error.found(state.certificates.get((plate_id, id)))
  if certificate.withdrawn is not none {
    fail error.conflict("this certificate is already withdrawn", code: "withdrawn")
  }

  certificate.withdrawn = withdrawn
  state.certificates.put((plate_id, id), certificate)
  Withdrawal {
    certificate: format.Flat(reply(id, certificate)),
    copies_in_force: copies.in_force(state, certificate),
  }
}

pub data CertificateReply is Json {
  id: Text,
  heat: Text,
  number: Text,
  issuer: Text,
  results: List<TestResult>,
  attached: StampReply,
  withdrawn: CorrectionReply?,
}

pub fn reply(id: Str, stored: Certificate) -> CertificateReply {
  CertificateReply {
    id,
    heat: stored.heat,
    number: stored.number,
    issuer: stored.issuer,
    results: stored.results,
    attached: replies.stamp(stored.attached),
    withdrawn: stored.withdrawn.map(withdrawn => replies.correction(withdrawn)),
  }
}

// Whether it says what's stored under its id for this plate.
pub spec fn CertificateReply.is_true_to(self, state: State, plate_id: Text) -> Bool {
  state.certificates.row((plate_id, @id)) is some(stored)
    and @heat == stored.heat
    and @number == stored.number
    and @issuer == stored.issuer
    and @results == stored.results
    and @attached.shows(stored.attached)
    and replies.shows_correction(@withdrawn, stored.withdrawn)
}

// Whether these are the plate's certificates in force, each as it's stored, and no others.
pub spec fn are_in_force(shown: [CertificateReply], state: State, plate_id: Text) -> Bool {
  (every one in shown {
    one.is_true_to(state, plate_id) and state.is_in_force(plate_id, one.id)
  })
    and every id: Text {
      if state.is_in_force(plate_id, id) { shown.any(one => one.id == id) }
    }
}

// Returns the certificates that a plate and all of its descendants carry, oldest first.
pub fn carried_by(state: State, plate_id: Str) -> List<CertificateReply> {
  claim are_in_force(result, state, plate_id)

  all_of(state, plate_id).filter(certificate => certificate.withdrawn is none)
}

pub fn withdrawn_from(state: State, plate_id: Str) -> List<CertificateReply> {
  claim every shown in result {
    shown.is_true_to(state, plate_id) and shown.withdrawn is not none
  }

  claim every id: Text {
    if state.certificates.row((plate_id, id)) is some(stored) and stored.withdrawn is not none {
      result.any(shown => shown.id == id)
    }
  }

  all_of(state, plate_id).filter(certificate => certificate.withdrawn is not none)
}

fn all_of(state: State, plate_id: Str) -> List<CertificateReply> {
  claim every id: Text {
    if state.certificates.row((plate_id, id)) is not none { result.any(shown => shown.id == id) }
  }

  claim every shown in result { shown.is_true_to(state, plate_id) }

  rows = state.certificates.all().under(plate_id).to_list()
  rows.map((((_, id), stored)) => reply(id, stored))
}
