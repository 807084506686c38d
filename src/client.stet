// Who has signed in.
import bytes { Bytes }

pub type Role = node | operator

// The name is the one beside the client's token, in the list for its role. So all the connections
// of one name are one client.
pub data Client { role: Role, name: Text }

pub Client is Bytes
