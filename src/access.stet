// Who is calling, and which rows they may reach. A statement can only name a table through one of
// this module's functions. Each part has one concern, and says which at its top.
part access/sign_in, access/callers, access/tables, access/membership, access/tokens
part access/open_motions, access/recusals, access/stored_recusals

import error
import json { Json }
import keys
import sql { Row }
import server/auth
import server/db { Tx }
import server/http { SignedIn }
import server/row
import server/row_ids { Id }
import server/tables
import server/verbs
import ./lists { Lists }
import ./roll { Seat }
import ./tally { Percent }
