// The handout that a first visit opens with. It runs just over one sheet, to show what a trim does.
pub const sample = """
  # The Thirsty Crow
  Class 4b, English, Lesson 7

  One hot day in May, a crow flew over the fields of Nagpur to look for water. At last she saw a pot under a neem tree, but the water was too low for her beak. She dropped in 25 pebbles, one by one. The water rose, and she drank it all up very happily.

  1. Fill in the blanks.
  (a) The crow was looking for ______.
  (b) The pot was under a ______ tree.
  (c) She dropped ______ into the pot.

  2. Write TRUE or FALSE for each of these.
  (a) It was a cold day.
  (b) The crow broke the pot.

  3. Give the opposite of each word.
  (a) hot
  (b) low
  (c) under

  4. Was the crow clever? Say why in 2 or 3 sentences.

  5. Talk about it with a friend.
  (a) What else could she have done?
  (b) How can we help thirsty birds?
  """
