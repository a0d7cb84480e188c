stet 56 sha384:658c0ceddce032c2ec93ad0d6c2df790ca35b82e3f3ce2910de0543e517042ed50e513aa28f6096ac7d51be6bb79e9c1

// The sites that the page may load from or send to. It checks each address against this as it runs (stet doc NEEDS, Pages).
limits site
  may connect to self

  // A blank casebook could replace one whose map is locked. So there's only one for a yard that has
  // no work on the shelf, and one for starting over at the desk.
  only site/src/rules/shelf, site/src/rules/desk may use site/src/rules/casebook.Casebook.new

  // A book only reaches the shelf by way of the tab's one desk, which checks every move.
  only site/src/rules/desk may use site/src/rules/shelf.Shelf.put
  only site/src/saving may use site/src/rules/desk.Desk.new

  // Every move goes through game, which ends the message about a broken link.
  only site/src/game may use site/src/saving.change, site/src/saving.erase

  // A saved book has the trial that's still playing. The rest of the page reads stage's books.
  only site/src/stage may use site/src/saving.book

  // A hint can cost a star, and app.stet claims that this file asks first.
  only site/src/hints may use site/src/rules/casebook.Casebook.take_hint

  // Every question names its yard, so that app.stet can claim what a yes was for.
  only site/src/questions may use widgets/dialog.confirm

ui site/
