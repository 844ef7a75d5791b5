ๆรปZAฉๆสl—’ภ^ไ€.Qe#Bๆ ู|üร