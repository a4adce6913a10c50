p๐ส~็น๘/ หü&ต๋lq*ญ๛ึKee}ÛeüX“^ฅpI