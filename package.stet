stet 56 sha384:658c0ceddce032c2ec93ad0d6c2df790ca35b82e3f3ce2910de0543e517042ed50e513aa28f6096ac7d51be6bb79e9c1

// The sites that the page may load from or send to. It checks each address against this as it runs (stet doc NEEDS, Pages).
limits site
  may connect to self

  // A visit hides its dogs. These stop a view from laying out the yard for itself, or from trying
  // a roll or a walk on a spare visit.
  only site/src/rules/visit may use site/src/rules/street.Address.lay_out
  only site/src/game, site/src/rules/logbook may use site/src/rules/visit.Visit.roll
  only site/src/game, site/src/rules/logbook may use site/src/rules/visit.Visit.set_off
  only site/src/game may use site/src/rules/logbook.Logbook.resume

  // Nor can a yard's dogs be placed again from its random numbers. The grass places no dogs, and is
  // the same in every yard.
  only site/src/rules/dice, site/src/picture/scenery may use random.new, random.stream
  only site/src/rules/street may use site/src/rules/dice.for_yard

  // No sound goes round the port that the tests listen to.
  only site/src/speaker may use Media

ui site/
