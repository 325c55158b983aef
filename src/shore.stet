// A shore as it's saved.
import ../share/board { Board }
import ../share/design { ShoreName }

pub data Shore { keeper_id: Text, name: ShoreName, board: Board }

pub fn Shore.admits(self, user_id: Str) -> Bool { @keeper_id == user_id }
