stet 55 sha384:26ddffcae810c9e652173bd82c143449b901fbec22662ef3d37be99e9c436ea6b13803723d2f2c6d0cbd96cded67af8a

// All that this program may access. If its code needs more, stet check says what to add.
limits src/main.stet
  may read args
  may connect to $COURSE_URL with COURSE_TOKEN

  // Only seeds.stet sees the secret, and it does no input or output.
  only src/main may use settings
  only src/seeds may use settings.Secret.expose
  only src/main, src/course_server, src/dealing, src/publishing may use ports

  // A seed is only used to draw data and resamples.
  only src/course may use src/seeds.CourseKey.seed
  only src/datasets, src/permutation, src/bootstrap may use src/seeds.Draws.below
