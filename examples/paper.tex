\skt{hk: guNa}, \skt{iast: vṛddhi}, \skt{kāraka} and \skt{hk: dharma}
