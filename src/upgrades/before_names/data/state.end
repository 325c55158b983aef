
167455928 27096 35 2 4782
