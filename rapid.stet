// Carries a flexible raft through a rapid, while its crew answers the guide late and unevenly.
