// Who plays each of a branch's roles, and which objects stand in for its own.
import ./events { Consequence, Event, Need }
import ./people { Person }
import ./things { Thing }
import ./words { Handling, Piece }

pub type Casting {
  pub readonly players: Map<Person, Person>,  // by role
  pub readonly props: Map<Thing, Thing>,
}
  // Nobody plays two roles.
  claim every role, player in @players {
    every other_role, other_player in @players { role == other_role or player != other_player }
  }
  // No two of a branch's objects become the same one.
  claim every thing, prop in @props {
    every other_thing, other_prop in @props { thing == other_thing or prop != other_prop }
  }

pub fn Casting.new() -> Casting { Casting { players: Map(), props: Map() } }

// Returns none if the player already has a role.
pub fn Casting.with_player(self, role: Person, player: Person) -> Casting? {
  if @has_player(player) { return none }
  var players = copy @players
  players[role] = player
  Casting { players, props: @props }
}

// Returns false if the stand-in is already in use.
pub fn Casting.set_prop(edit self, thing: Thing, stand_in: Thing) -> Bool {
  if @has_prop(stand_in) { return false }
  @props[thing] = stand_in
  true
}

pub fn Casting.has_player(self, person: Person) -> Bool {
  @players.any((_, player) => player == person)
}

pub fn Casting.has_prop(self, thing: Thing) -> Bool { @props.any((_, prop) => prop == thing) }

pub fn Casting.player(self, role: Person) -> Person {
  @players.get(role) else panic("every role is cast")
}

pub fn Casting.prop(self, thing: Thing) -> Thing {
  @props.get(thing) else panic("every object is cast")
}

// The two events are the same, apart from the people and objects that the casting swaps.
pub spec fn Casting.turns(self, original: Event, recast: Event) -> Bool {
  recast.words.size == original.words.size
    and recast.needs.size == original.needs.size
    and recast.consequences.size == original.consequences.size
    and (every i, piece in original.words { @turns_piece(piece, recast.words[i]) })
    and (every i, need in original.needs { @turns_need(need, recast.needs[i]) })
    and (every i, step in original.consequences {
      @turns_consequence(step, recast.consequences[i])
    })
}

spec fn Casting.turns_piece(self, original: Piece, recast: Piece) -> Bool {
  match original {
    :person(role, form) =>
      recast is :person(player, kept) and @players.get(role) == player and kept == form
    :thing(thing, handling) => recast is :thing(prop, new_handling)
      and @props.get(thing) == prop
      and @turns_handling(handling, new_handling)
    :plain(_) | :backdrop(_) | :capital => recast == original
  }
}

spec fn Casting.turns_handling(self, original: Handling, recast: Handling) -> Bool {
  match original {
    :taken(role) => recast is :taken(player) and @players.get(role) == player
    :used(role) => recast is :used(player) and @players.get(role) == player
    :introduced | :mentioned => recast == original
  }
}

spec fn Casting.turns_need(self, original: Need, recast: Need) -> Bool {
  match original {
    :stranger(role) => recast is :stranger(player) and @players.get(role) == player
    :known(role) => recast is :known(player) and @players.get(role) == player
    :at(role, place) =>
      recast is :at(player, kept) and @players.get(role) == player and kept == place
    :unseen(thing) => recast is :unseen(prop) and @props.get(thing) == prop
    :has(role, thing) =>
      recast is :has(player, prop) and @players.get(role) == player and @props.get(thing) == prop
    :after(_) => recast == original
  }
}

spec fn Casting.turns_consequence(self, original: Consequence, recast: Consequence) -> Bool {
  match original {
    :moves(role, place) =>
      recast is :moves(player, kept) and @players.get(role) == player and kept == place
    :leaves(role) => recast is :leaves(player) and @players.get(role) == player
    :gets(role, thing) =>
      recast is :gets(player, prop) and @players.get(role) == player and @props.get(thing) == prop
    :spends(thing) => recast is :spends(prop) and @props.get(thing) == prop
    :does(_) => recast == original
  }
}

// Two slots name the same person or object after recasting just when they did before.
pub proof fn keeps_identities(casting: Casting, a: Piece, b: Piece, new_a: Piece, new_b: Piece) {
  require casting.turns_piece(a, new_a), casting.turns_piece(b, new_b)
  claim is_same_subject(new_a, new_b) == is_same_subject(a, b)
}

spec fn is_same_subject(piece: Piece, other: Piece) -> Bool {
  (piece is :person(person, _) and other is :person(other_person, _) and person == other_person)
    or (piece is :thing(thing, _) and other is :thing(other_thing, _) and thing == other_thing)
}

pub fn Casting.recast(self, event: Event) -> Event {
  claim @turns(event, result)

  Event {
    title: event.title,
    needs: event.needs.map(need => @recast_need(need)),
    consequences: event.consequences.map(step => @recast_consequence(step)),
    words: event.words.map(piece => @recast_piece(piece)),
  }
}

pub fn Casting.recast_need(self, need: Need) -> Need {
  match need {
    :stranger(role) => :stranger(@player(role))
    :known(role) => :known(@player(role))
    :at(role, place) => :at(@player(role), place)
    :unseen(thing) => :unseen(@prop(thing))
    :has(role, thing) => :has(@player(role), @prop(thing))
    :after(_) => need
  }
}

fn Casting.recast_consequence(self, step: Consequence) -> Consequence {
  match step {
    :moves(role, place) => :moves(@player(role), place)
    :leaves(role) => :leaves(@player(role))
    :gets(role, thing) => :gets(@player(role), @prop(thing))
    :spends(thing) => :spends(@prop(thing))
    :does(_) => step
  }
}

fn Casting.recast_piece(self, piece: Piece) -> Piece {
  match piece {
    :person(role, form) => :person(@player(role), form)
    :thing(thing, :taken(role)) => :thing(@prop(thing), :taken(@player(role)))
    :thing(thing, :used(role)) => :thing(@prop(thing), :used(@player(role)))
    :thing(thing, handling) => :thing(@prop(thing), handling)
    :plain(_) | :backdrop(_) | :capital => piece
  }
}
