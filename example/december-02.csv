gift_id,date,amount,status,donor_id,name,address,phone,anonymous,in_memory_of,family_name,family_address
g1,2023-11-20,40,paid,d2,Bob Diaz,"9 Oak Ave
Salem, MA",,,,,
g2,2026-12-01,25,paid,d1,Ann Lee,"2 Elm St
Salem, MA",,,Joe Marsh,Sue Marsh,4 Bay Rd
g3,2026-12-02,50,paid,d1,Ann Lee,,,,,,
g4,2026-12-02,60,paid,d2,Bob Diaz,,,yes,Joe Marsh,Sue Marsh,4 Bay Rd
g5,2026-12-02,"$2,500.00",paid,d3,Cat Ito,7 Hill Ln,555-0101,,,,
