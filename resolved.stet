// A name as one locale sees it, once its particles have been found. Patterns are given these.
import ./particles { Divided, Particles }
import ./person { Name }

// Most names are only borrowed. One is `rematched` if particles could change what its preferred
// name matches. `divided` has the pieces of each family name, unless there was nothing to look for.
pub type Resolved {
  original: read Name,
  particles: read Particles,
  rematched: Name? = none,
  divided: List<Divided?> = [],
}
  // A particle and a core, with the space between them, are exactly the family name.
  claim every at, pieces in @divided {
    at < @parts().family.size and if pieces is some(divided) { divided.is_of(@parts().family[at]) }
  }

// Finds the name's particles, by the person's own list or else by the locale's.
pub fn Resolved.new(name: Name, listed: Particles) -> Resolved {
  // A single name stays whole, and so does any other if the list is empty.
  claim if (name.own_particles else listed).is_empty() or not name.has_several() {
    identical(result.parts(), name) and result.divided.size == 0
  } else {
    result.divided.size == result.parts().family.size
  }

  // Only a preferred name can lead to a change in the parts, and it never changes itself.
  claim (result.parts().title, result.parts().middle, result.parts().suffix)
    == (name.title, name.middle, name.suffix)
  claim result.parts().preferred == name.preferred and result.parts().order == name.order
  claim if name.preferred == "" { identical(result.parts(), name) }

  particles: read Particles = name.own_particles else listed
  if particles.is_empty() or name.single() is not none {
    return Resolved { original: name, particles }
  }

  (rematched, bare) = name.rematch(particles) else {
    divided = name.family.map(part => particles.divide(part))
    return Resolved { original: name, particles, divided }
  }

  // A name that has lost its particle doesn't get another, even if it now begins with an entry.
  divided = List.filled_by(rematched.family.size, at => {
    if bare == at { none } else { particles.divide(rematched.family[at]) }
  })

  Resolved { original: name, particles, rematched, divided }
}

pub fn Resolved.parts(self) -> read Name {
  if @rematched is some(name) { name } else { @original }
}

// Returns the pieces of the family name at this position, if it has a particle.
pub fn Resolved.divided_at(self, at: Int) -> read Divided? { try @divided.get(at) }

// Whether splitting the preferred name left just a particle as the given one.
pub fn Resolved.is_rest_particle(self) -> Bool {
  @parts().is_split() and @particles.has(@parts().given)
}
