// The rules that every change has to follow, whichever mutation makes it. If one is broken, nothing
// is saved. Mutations check first, so that they can say what's wrong.
part of state

pub State is saved_state.Stored {
  keeps_members = true
  keeps_jobs = true
  staff_role = Role.admin.rank()  // Only an admin may call an export that takes `Staff`.

  fn rules(before: State, after: State, edit tx: saved_state.Tx) {
    // A new table won't compile until it's listed here.
    State { names, languages, pieces } = after
    role = roles.with_rank(tx.role)

    only_own_name = names.all_changes(before.names, (member_id, _, _) => member_id == tx.user_id)
    tx.guard_rule("only an admin can set someone else's name", only_own_name or role is :admin)

    artists_keep_languages = languages.all_changes(before.languages, (_, _, language) => {
      role.may(:make) and language is not none
    })

    tx.guard_rule("only artists change a language, and none is deleted", artists_keep_languages)

    artists_keep_pieces = pieces.all_changes(before.pieces, (_, old_piece, piece) => {
      role.may(:make)
        and piece is not none
        and (old_piece is none or old_piece?.kind == piece?.kind)
    })

    tx.guard_rule(
      "only artists change a piece, and none is deleted or changes its kind",
      artists_keep_pieces,
    )
  }
}
