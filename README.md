# Keep Off the Grass

Tend a public park where every shortcut wears the lawn, and every worn patch invites more people to
follow.
