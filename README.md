# resolver

A name server for a small lookup protocol over UDP. It answers from a zone file.
