user,address,fallback,message_id,sent_at,deadline,accepted
ann,ann@example.edu,ann@home.example,<w1@example.edu>,2027-01-04T09:00:00Z,2027-01-11T09:00:00Z,yes
bob,bob@example.edu,,<w2@example.edu>,2027-01-04T09:00:00Z,2027-01-11T09:00:00Z,no
cat,cat@example.edu,cat@home.example,<w3@example.edu>,2027-01-04T09:00:00Z,2027-01-11T09:00:00Z,yes
