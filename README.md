# Language test regrading

An HTTP service that groups students' written answers by how they differ from the key, and previews
every grade that a marking decision affects.
