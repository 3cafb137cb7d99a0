// Why a request was refused. The client is sent the case's name.
pub type Refusal = unknown_command | bad_arguments
