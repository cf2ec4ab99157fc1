# NAME       TYPE  VALUE
www.example  ipv4  192.0.2.1
www.example  ipv4  192.0.2.2
www.example  ipv6  2001:db8::1
www.example  text  Hello from the zone file
