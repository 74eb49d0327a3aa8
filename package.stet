stet 55 sha384:26ddffcae810c9e652173bd82c143449b901fbec22662ef3d37be99e9c436ea6b13803723d2f2c6d0cbd96cded67af8a

// All that this program may access. If its code needs more, stet check says what to add.
limits src/main.stet
  may read args
  // study.compare starts cores, and its `uses` list allows it nothing else.
  only src/main, src/study may use ports
  only src/main may use files, Stdout, Log, Env
  // Hidden skill is kept by the population, where the matchmaker and the lobby can't ask for it.
  only src/population, src/scenario may use src/skill.stet
  only src/simulation, src/scenario may use src/population.stet
