salon,name,rep,phone
S1,Bella Hair,Ana,555-0101
S2,Curl Up,Ana,555-0102
S3,The Fringe,Ben,555-0103
S4,Shear Joy,Ben,555-0104
