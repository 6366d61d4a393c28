// What applicants and schools tell each other.
import ./market { ApplicantId, SchoolId }

pub type Kind = application | rejection

// A notice is a fact that stays true: this applicant has applied to this school, or was rejected
// by it. So it needs no sequence number, and a stale copy can only repeat what's known.
pub data Notice { kind: Kind, applicant: ApplicantId, school: SchoolId }

pub fn application(applicant: ApplicantId, school: SchoolId) -> Notice {
  Notice { kind: :application, applicant, school }
}

pub fn rejection(applicant: ApplicantId, school: SchoolId) -> Notice {
  Notice { kind: :rejection, applicant, school }
}

// The district that has to send it.
pub spec fn Notice.sender(self) -> Size {
  match @kind {
    :application => @applicant.district
    :rejection => @school.district
  }
}

// The district that has to act on it.
pub fn Notice.recipient(self) -> Size {
  match @kind {
    :application => @school.district
    :rejection => @applicant.district
  }
}
