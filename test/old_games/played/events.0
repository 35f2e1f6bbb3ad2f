ÁÃ]‚¯.Ø]Â±cÀFeAaAbAcAdAeÁÃ]‚¯.Ø]Â±cÀ±ÓeAvAwAxAyAzÁÃ]‚¯.Ø]Ã¨ÀFAaÂéßÀE‹AbÁÃ]‚¯.Ø]Ã¨À±ÓAvÀ‘PÁÃ]‚¯.Ø]Ã¨À±ÓAvÂéßÀBXàÂú¦‚¯.Ø]ÃEwÀFAfAaÁûd‚¯.Ø]Ã¨À±ÓAvÂéßÀ6àÁ»Ð