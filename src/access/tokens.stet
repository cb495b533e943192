// Issuing a full token or an invitation.
part of access

// Anyone may get a full token for themselves, and a secretary may invite another member.
pub check MayIssue { pub readonly issuer_id: Int, member_id: Int, is_invitation: Bool }

pub fn may_issue(holder: TokenHolder, member_id: Int) -> MayIssue {
  claim succeeds
    == (member_id == holder.id or (holder.account.role == :secretary and not holder.has_invitation))
  claim if succeeds {
    result.issuer_id == holder.id and result.member_id == member_id
  }

  // Nobody gets a full token for another's account.
  claim if succeeds { result.is_invitation == (member_id != holder.id) }

  is_invitation = member_id != holder.id
  if is_invitation and not holder.as_caller().is_secretary() {
    fail error.forbidden("only a secretary may replace another member's token")
  }

  MayIssue { issuer_id: holder.id, member_id, is_invitation }
}

data Invitee is Row { id: Int, role: Role, is_enrolled: Bool }

// The member's last token or invitation stops working. Whoever issues an invitation could redeem
// it, so only the admin may invite someone who has ever had a full token.
pub fn MayIssue.issue(self, edit tx: Tx, token_hash: [u8; 32]) {
  members = Accounts.rows().where("is_member")
  if @is_invitation {
    affected = all_open_motions(edit tx).only(has_seat(@member_id))
    must_not_be_recused(edit tx, @issuer_id, affected)
    invited = error.found(tx.find<Invitee>(members, @member_id))
    must_be_theirs_to_hand_out(invited.role, @issuer_id)
    if invited.is_enrolled and @issuer_id != admin_id {
      fail error.forbidden(
        "only the admin may invite a member who has had a token",
        code: "already_enrolled",
      )
    }
  }

  tx.must_change("""
    update {members}
    set token_hash = {token_hash}, has_invitation = {@is_invitation},
      is_enrolled = is_enrolled or not {@is_invitation}
    where id = {@member_id}
    """)
}
