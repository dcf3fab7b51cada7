// The tables, and the rules that the database keeps whichever route writes to them.
import server/db
import server/db_rules
import server/idempotency_sql

pub type Migrations {}

// At startup the server runs any of these that it hasn't run before. To change a table, add a step
// at the end, and never edit one that has run.
pub Migrations is db.Schema {
  steps = [
    // Another app has another id, so neither starts on the other's database.
    db.app_id("0ef91b6b35023df7"),
    idempotency_sql.create_table,
    db.step(
      "create_account",
      """
        create table account (
          id bigserial primary key,
          name text not null,
          role text not null,
          token_hash bytea unique);
        insert into account (name, role) values ('admin', 'admin')
        """,
    ),
    db.step("create_volume", "create table volume (id bigserial primary key, title text not null)"),
    db.step(
      "create_leaf",
      """
        create table leaf (
          id bigserial primary key,
          volume_id bigint not null references volume,
          place bigint not null,
          numbering jsonb not null,
          unique (volume_id, id),
          constraint one_leaf_per_place unique (volume_id, place) deferrable)
        """,
    ),
    db.step(
      "create_session",
      """
        create table session (
          id bigserial primary key,
          volume_id bigint not null references volume,
          name text not null,
          state text not null default 'open' check (state in ('open', 'merged')),
          unique (volume_id, id));
        alter table leaf
          add column found_in bigint,
          add foreign key (volume_id, found_in) references session (volume_id, id)
        """,
    ),
    db.step(
      "create_capture",
      """
        create table capture (
          id bigserial primary key,
          volume_id bigint not null,
          session bigint not null,
          leaf bigint not null,
          face text not null check (face in ('front', 'back')),
          image text not null,
          verdict text not null default 'pending'
            check (verdict in ('pending', 'accepted', 'rejected')),
          reason text,
          foreign key (volume_id, session) references session (volume_id, id),
          foreign key (volume_id, leaf) references leaf (volume_id, id));
        create index capture_by_volume on capture (volume_id, id);
        create index capture_by_leaf on capture (volume_id, leaf)
        """,
    ),
    db_rules.on_update(
      "rejection_is_final",
      "capture",
      "old.verdict <> 'rejected' or new.verdict = 'rejected'",
    ),
    db.step(
      "pin_captures",
      """
        alter table capture
          add column is_pinned boolean not null default false,
          add constraint pinned_is_accepted check (verdict = 'accepted' or not is_pinned);
        create unique index one_pin_per_side on capture (leaf, face) where is_pinned
        """,
    ),
    db.step(
      "create_transcription",
      """
        create table transcription (
          volume_id bigint not null,
          leaf bigint not null,
          face text not null check (face in ('front', 'back')),
          text text not null,
          primary key (volume_id, leaf, face),
          foreign key (volume_id, leaf) references leaf (volume_id, id))
        """,
    ),
    db.step(
      "create_entry",
      """
        create table entry (
          id bigserial primary key,
          volume_id bigint not null,
          title text not null,
          first_leaf bigint not null,
          first_face text not null check (first_face in ('front', 'back')),
          last_leaf bigint not null,
          last_face text not null check (last_face in ('front', 'back')),
          foreign key (volume_id, first_leaf) references leaf (volume_id, id),
          foreign key (volume_id, last_leaf) references leaf (volume_id, id));
        create index entry_by_volume on entry (volume_id);
        create index entry_by_first_leaf on entry (first_leaf);
        create index entry_by_last_leaf on entry (last_leaf)
        """,
    ),
    db_rules.always(
      "entry_runs_forward",
      "entry",
      """
        ((select place from leaf where id = entry.first_leaf), first_face = 'back')
          <= ((select place from leaf where id = entry.last_leaf), last_face = 'back')
        """,
      message: "A contents entry can't end before it starts.",
    ),
    db.step("index_leaf_by_finder", "create index leaf_by_finder on leaf (found_in)"),
    // A book can't be shown if an entry ends outside it. The handlers refuse that first.
    db_rules.always(
      "entry_ends_in_book",
      "entry",
      """
        not exists (select 1 from leaf join session on session.id = leaf.found_in
          where leaf.id = entry.first_leaf and session.state = 'open')
        and not exists (select 1 from leaf join session on session.id = leaf.found_in
          where leaf.id = entry.last_leaf and session.state = 'open')
        """,
    ),
    db_rules.on_update("merge_is_final", "session", "old.state = 'open' or new.state = 'merged'"),

    // A transcription only leaves its side in a fold, which deletes the leaf that it was on.
    db_rules.on_update(
      "transcription_stays_on_side",
      "transcription",
      """
        new.face = old.face and (new.leaf = old.leaf
          or new.text = old.text and not exists (select 1 from leaf where id = old.leaf))
        """,
    ),
    db_rules.on_delete(
      "fold_keeps_transcription",
      "transcription",
      """
        exists (select 1 from leaf where id = old.leaf)
          or exists (select 1 from transcription twin
            where twin.volume_id = old.volume_id and twin.face = old.face and twin.text = old.text)
        """,
    ),

    // This rule is from before there were shifts, and no longer holds. It's dropped below, where
    // capture_only_folds_or_shifts takes its place.
    db_rules.on_update(
      "capture_stays_on_side",
      "capture",
      """
        new.face = old.face
          and (new.leaf = old.leaf or not exists (select 1 from leaf where id = old.leaf))
        """,
    ),

    db_rules.on_delete("capture_is_kept", "capture", "false"),

    // A curator may move an entry's ends anywhere. A fold may only move those on the deleted leaf.
    db_rules.on_update(
      "fold_keeps_entry_ends",
      "entry",
      """
        exists (select 1 from leaf where id = old.first_leaf)
          and exists (select 1 from leaf where id = old.last_leaf)
        or new.first_face = old.first_face and new.last_face = old.last_face
          and (new.first_leaf = old.first_leaf
            or not exists (select 1 from leaf where id = old.first_leaf))
          and (new.last_leaf = old.last_leaf
            or not exists (select 1 from leaf where id = old.last_leaf))
        """,
    ),
    db_rules.on_delete(
      "fold_keeps_entry",
      "entry",
      """
        exists (select 1 from leaf where id = old.first_leaf)
          and exists (select 1 from leaf where id = old.last_leaf)
        """,
    ),

    // A token stored beside ADMIN_TOKEN would outlive a change of that setting.
    db.step(
      "first_admin_has_no_stored_token",
      """
        update account set token_hash = null where id = 1;
        alter table account
          add constraint first_admin_has_no_stored_token check (id <> 1 or token_hash is null)
        """,
    ),

    // A shift declares itself in this table, so that the rules below can tell it from a stray move.
    // `leaves` has its session's leaves in order. It's read for each capture, so isn't compressed.
    db.step(
      "create_shift",
      """
        create table shift (
          id bigserial primary key,
          volume_id bigint not null unique,
          session bigint not null,
          first_capture bigint not null references capture,
          last_capture bigint not null references capture,
          distance bigint not null,
          leaves bigint[] not null,
          foreign key (volume_id, session) references session (volume_id, id));
        alter table shift alter column leaves set storage external
        """,
    ),
    db.step(
      "add_capture_last_shift",
      "alter table capture add column last_shift bigint not null default 0",
    ),
    db_rules.on_update("shift_is_final", "shift", "false"),
    db_rules.on_insert(
      "shift_counts_own_sides",
      "shift",
      """
        new.leaves = (select array_agg(leaf.id order by leaf.place) from leaf
          where leaf.volume_id = new.volume_id
            and (leaf.found_in is null or leaf.found_in = new.session
              or (select state from session where session.id = leaf.found_in) = 'merged'))
        """,
    ),

    // A capture's last_shift only rises, so this also means that a committed shift is used up.
    db_rules.on_insert(
      "shift_moves_whole_range",
      "shift",
      """
        not exists (select 1 from capture
          where capture.volume_id = new.volume_id and capture.session = new.session
            and capture.id between new.first_capture and new.last_capture
            and capture.last_shift <> new.id)
        """,
    ),

    // A capture only leaves its side in a fold, or as a shift has declared. This replaces
    // capture_stays_on_side, which allowed just the fold.
    db_rules.on_update(
      "capture_only_folds_or_shifts",
      "capture",
      """
        case when new.last_shift = old.last_shift then
          new.face = old.face
            and (new.leaf = old.leaf or not exists (select 1 from leaf where id = old.leaf))
        else
          new.last_shift > old.last_shift and exists (select 1 from shift
            where shift.id = new.last_shift and shift.session = old.session
              and old.id between shift.first_capture and shift.last_capture
              and shift.distance
                = 2 * array_position(shift.leaves, new.leaf) + (new.face = 'back')::int
                  - 2 * array_position(shift.leaves, old.leaf) - (old.face = 'back')::int)
        end
        """,
    ),
    db_rules.drop("capture_stays_on_side"),
  ]
}
