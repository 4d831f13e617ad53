// Why a speaker always has a crew to choose.
part of plans

proof fn has_a_lean_crew(terms: Terms) {
  claim any lean: Crew { has_none_to_spare(lean, terms) }

  prove crews.has_a_crew(Int(terms.speaker), terms.village, terms.needs)
  prove every crew: Crew {
    if crew.has(terms.speaker) and crews.is_fit(crew, terms.village, terms.needs) {
      any lean: Crew { has_none_to_spare(lean, terms) }
    }
  } by {
    send_spares_home(crew, terms)
  }
}

proof fn a_lean_crew_will_do(terms: Terms) {
  claim every crew: Crew {
    if can_cross_without_you(crew, terms) {
      any lean: Crew { has_none_to_spare(lean, terms) and not lean.has(:you) }
    }
  } by {
    send_spares_home(crew, terms)
  }
}

proof fn send_spares_home(crew: Crew, terms: Terms) {
  require crew.has(terms.speaker), crews.is_fit(crew, terms.village, terms.needs)
  decreases crew.size()
  claim any lean: Crew {
    has_none_to_spare(lean, terms) and (crew.has(:you) or not lean.has(:you))
  }

  spare = Household.all.first_where(
    partner => crew.has(partner)
      and partner != terms.speaker
      and not power.is_vital(Int(partner), crew, terms.village, terms.needs)
  )
  if spare is some(partner) {
    send_spares_home(crew.without(partner), terms)
  } else {
    prove has_none_to_spare(crew, terms)
  }
}
