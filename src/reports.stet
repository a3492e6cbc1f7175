// What's printed for each application.
import json { Json }
import ./decisions { Outcome, decide }
import ./inquiries { Inquiry }
import ./permits { Fact }
import ./relevance { deciding_facts }

// `documents` are enough to complete the application. `alternatives` are the others that could
// help, for an applicant who can't supply those.
pub data Report is Json {
  id: Text,
  outcome: Outcome,
  facts: List<Finding>,
  documents: List<Document>,
  alternatives: List<Document>,
}

pub data Finding { fact: Text, registry: Text, holds: Bool }
pub data Document { document: Text, fact: Text, registry: Text, reason: Reason }
pub type Reason = no_consent | no_answer

pub fn Report.new(inquiry: Inquiry) -> Report {
  decision = decide(inquiry.permit, inquiry.answers)
  helpful = deciding_facts(inquiry.permit.condition, inquiry.answers)

  var facts = List<Finding>(), documents = List<Document>(), alternatives = List<Document>()
  for fact in inquiry.permit.facts {
    if decision.facts.get(fact.name) is some(holds) {
      facts.push(Finding { fact: fact.name, registry: fact.registry, holds })
    } else if decision.documents.has(fact.name) {
      documents.push(document_for(inquiry, fact))
    } else if helpful.has(fact.name) {
      alternatives.push(document_for(inquiry, fact))
    }
  }

  Report { id: inquiry.application.id, outcome: decision.outcome, facts, documents, alternatives }
}

fn document_for(inquiry: Inquiry, fact: Fact) -> Document {
  Document {
    document: fact.document,
    fact: fact.name,
    registry: fact.registry,
    reason: if inquiry.application.consents.has(fact.registry) { :no_answer } else { :no_consent },
  }
}
