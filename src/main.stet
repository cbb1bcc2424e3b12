// pileup: breaks chains of waiting sessions in a Postgres database.
fn main() {}
