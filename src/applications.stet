// The applications in a batch.

pub type Name = Text where not it.is_blank(), "can't be blank"

pub data Application {
  id: Name,
  applicant: Name,  // The registries know the applicant by this.
  permit: Text,
  consents: Set<Text>,  // These registries may be asked.
}
